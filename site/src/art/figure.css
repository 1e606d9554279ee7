.torso { transition: rotate 0.2s; }
.searching .torso { rotate: 12deg; }
.turning .torso { rotate: -4deg; }

.walking .leg, .walking .arm { animation: stride 0.26s ease-in-out infinite alternate; }
.walking .leg.far, .walking .arm { animation-direction: alternate-reverse; }
.searching .arm { animation: stride 0.5s ease-in-out infinite alternate; }
.furious .torso { animation: fume 0.08s linear infinite alternate; }

@keyframes stride { from { rotate: -17deg; } to { rotate: 17deg; } }
@keyframes fume { from { rotate: -1deg; } to { rotate: 1deg; } }
