.dining-room {
  display: block;
  width: 100%;
  max-height: max(100dvh - 10.4rem, 22rem);
  user-select: none;
  -webkit-tap-highlight-color: transparent;
}

text { fill: var(--ink); font: bold 25px var(--font-heading) }

.shaft {
  fill: none;
  stroke: var(--loop);
  stroke-width: 3.5;
  stroke-dasharray: 1 1;
  animation: draw 0.4s 0.15s backwards;
}
.offers-tip .shaft { stroke-width: 5.5 }
.head { fill: var(--loop); animation: appear 0.15s 0.45s backwards }
@keyframes draw { from { stroke-dashoffset: 1 } }
@keyframes appear { from { opacity: 0 } }

.china { fill: var(--paper); stroke: #cdbf9f; stroke-width: 3; transition: fill 0.3s }
.restored .china { fill: var(--waiter); stroke: var(--paper); transition-delay: 0.35s }
.restored text { fill: white; transition: fill 0.3s 0.35s, translate 0.3s 0.35s }

/* An ending stands a little apart from a sound that isn't its own. */
.ending { translate: 4px 0 }
.restored .ending { translate: 0 0 }

.sound { pointer-events: none; transition: translate 0.55s cubic-bezier(0.5, 0, 0.2, 1) }
.sound rect { fill: var(--loop); transition: fill 0.3s }
.sound.restored rect { fill: var(--gold); opacity: 0; transition: opacity 0.3s 0.45s }

.plate, .coin { opacity: 1; outline: none; cursor: default }
[aria-disabled="false"]:not(.restored) { cursor: pointer }

/* This is the area that a finger can hit, and it doubles as the ring around a plate or a coin. */
.reach { fill: transparent; stroke-width: 3.5 }
.partner .reach { stroke: white; stroke-dasharray: 7 6 }
.just-swapped .reach { fill: #ffffff24 }
.hinted .reach { stroke: #7dff9b; stroke-width: 6; animation: appear 0.6s 5 alternate }
[aria-disabled="false"]:not(.restored):hover .reach { fill: #fff3 }
.in-mind .reach { stroke: white; stroke-dasharray: none }
.plate[aria-pressed="true"] .reach { stroke: var(--gold); stroke-width: 7 }
.plate:focus-visible .reach, .coin:focus-visible .reach { fill: #fff7; stroke: white }

.metal { animation: mint 0.3s 0.4s backwards }
.metal circle { fill: var(--gold); stroke: #9a6a0c; stroke-width: 3 }
.metal text { font-size: 19px; text-anchor: middle }
@keyframes mint { from { scale: 0 } }

.plate .tip { fill: var(--gold); opacity: 0; pointer-events: none; text-anchor: middle; animation: rise 1.4s 0.4s }
@keyframes rise { from, 50% { opacity: 1 } to { translate: 0 -26px } }
