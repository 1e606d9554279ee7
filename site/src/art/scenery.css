.leaves { animation: sway 5s ease-in-out infinite alternate; }
.alarm { animation: alarm 1.3s ease-out infinite; }

@keyframes sway { from { rotate: -1deg; } to { rotate: 1.5deg; } }
@keyframes alarm { from { scale: 0.75; } to { scale: 1.25; opacity: 0; } }
