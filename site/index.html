<!doctype html>
<html lang="en">
<head>
  <meta charset="utf-8">
  <meta name="viewport" content="width=device-width, initial-scale=1">
  <title>Who Ate the Cake</title>
  <meta name="description" content="A one-button game. You are the dog, you ate the cake, and your eyes are giving you away.">
  %SCRIPTS%
  %STYLES%
</head>
<body></body>
</html>
