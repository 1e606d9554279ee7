.tail { animation: swing 1.8s ease-in-out infinite alternate; }
.rattle { animation: swing 0.5s ease-in-out infinite alternate; }
.leg { animation: trot 0.2s ease-in-out infinite alternate; }
.leg.far { animation-direction: alternate-reverse; }

@keyframes trot { from { rotate: -24deg; } to { rotate: 24deg; } }
@keyframes swing { from { rotate: -8deg; } to { rotate: 14deg; } }
