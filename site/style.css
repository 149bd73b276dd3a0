@import "stet/look";

@palette { color: #f2b93b; gray: warm }

/* The bistro is always lit for the evening, whatever the device's theme. */
:root {
  --font-heading: "Iowan Old Style", "Palatino Linotype", Palatino, Georgia, "Liberation Serif", serif;
  --wall: #10211f;
  --panel: #18302d;
  --paper: #fbf3df;
  --ink: #2b211a;
  --faded-ink: #6b5c4b;
  --gold: #ffcb47;
  --you: #2f6fc1;
  --rival: #c2372f;
}

body { background: var(--wall) }

/* Stet's look takes its surfaces from these. */
.dark {
  --background: var(--wall);
  --card: var(--panel);
  --popover: var(--panel);
  --muted: #24433e;
  --secondary: #24433e;
  --accent: #2f5a50;
  --muted-foreground: #b9cbc5;
}

/* Open loops have warm colors, and shut ones have cool colors. */
.open-0 { --loop: var(--gold) }
.open-1 { --loop: #ff9a62 }
.open-2 { --loop: #f4f08a }
.shut-0 { --loop: #8fdcc8 }
.shut-1 { --loop: #cdb8ff }
.shut-2 { --loop: #7dbcff }
.shut-3 { --loop: #94d86a }

.by-you { --waiter: var(--you) }
.by-rival { --waiter: var(--rival) }

@media (prefers-reduced-motion: reduce) {
  *, ::before, ::after {
    animation: none !important;
    transition: none !important;
  }
}
