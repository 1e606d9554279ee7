.eager { animation: bounce 0.3s ease-out infinite alternate; }
.rummaged { animation: rummage 0.16s linear infinite alternate; }

@keyframes bounce { to { scale: 1 1.05; } }
@keyframes rummage { from { translate: -1px 0; } to { translate: 1px -1px; } }
