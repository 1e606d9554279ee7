.tail { animation: swing 1.8s ease-in-out infinite alternate; }
.rattle { animation: swing 0.5s ease-in-out infinite alternate; }

@keyframes swing { from { rotate: -8deg; } to { rotate: 14deg; } }
