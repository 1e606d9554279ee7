.pupil { transition: scale 0.12s; }
.ear, .brow { transition: rotate 0.25s, translate 0.25s; }

.dog-pleading .brow, .dog-nervous .brow { rotate: 12deg; translate: 0 -3px; }
.dog-nervous .ear { rotate: -12deg; }
.dog-ashamed .ear { rotate: 7deg; translate: 0 8px; }
.dog-ashamed .brow { rotate: 16deg; translate: 0 5px; }
.dog-smug .brow { rotate: -10deg; translate: 0 8px; }

.sweat { animation: drip 0.9s ease-in infinite; }
.wagging { animation: wag 0.18s ease-in-out infinite alternate; }

@keyframes drip { to { translate: 6px 30px; opacity: 0; } }
@keyframes wag { from { rotate: -14deg; } to { rotate: 18deg; } }
