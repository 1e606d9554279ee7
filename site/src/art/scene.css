svg { display: block; width: 100%; height: auto; }

.heart { animation: float 0.8s ease-out infinite; }

@keyframes float { from { scale: 0.5; } to { scale: 1.2; translate: 0 -26px; opacity: 0; } }
