.rummaged { animation: rummage 0.16s linear infinite alternate; }

@keyframes rummage { from { translate: -1px 0; } to { translate: 1px -1px; } }
