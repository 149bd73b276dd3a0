.floor { fill: #1b3834 }
.tile { fill: #1f403b }
.carpet-edge { stroke: #6d6140; stroke-width: 84 }
.carpet { stroke: #33301f; stroke-width: 78 }

.shadow { fill: #0006 }
.cloth { fill: #4d181d; transition: fill 0.8s }
.stripe { fill: #ffffff0b }
.hem { fill: none; stroke: #fbf3df40; stroke-width: 2; stroke-dasharray: 1 7; stroke-linecap: round }
.served .cloth { fill: #2f5a50 }

text { text-anchor: middle }

.cloche { fill: #c9cfd1; transition: translate 0.7s 0.3s, rotate 0.7s 0.3s, opacity 0.7s 0.3s }
.cloche text { fill: #39424a; font: bold 26px var(--font-heading) }
.served .cloche { translate: 24px -50px; rotate: 30deg; opacity: 0 }

.dinner { fill: var(--paper); font-size: 42px; animation: arrive 0.6s 0.4s backwards }
@keyframes arrive { from { scale: 0 } 70% { scale: 1.2 } }

.chair { fill: none; stroke: #6b4a2e; stroke-width: 8; stroke-linecap: round }
.arms { fill: none; stroke: var(--coat); stroke-width: 16; stroke-linejoin: round }
.face { fill: var(--skin) }
.hair { fill: var(--hair) }
.looks-0 { --coat: #4a6b8a; --skin: #e0b08c; --hair: #4a3324 }
.looks-1 { --coat: #8a6a3d; --skin: #8d5a3b; --hair: #17120f }
.looks-2 { --coat: #6d5480; --skin: #ecc4a4; --hair: #a9a59d }
.looks-3 { --coat: #4f7a5a; --skin: #c48c62; --hair: #7d3f20 }
.looks-4 { --coat: #8a4f55; --skin: #e8bd9a; --hair: #b08d48 }

.served .sitter { animation: tuck-in 0.5s 0.8s 4 alternate }
@keyframes tuck-in { to { translate: -7px 0 } }
