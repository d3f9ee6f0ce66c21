.question { display: grid; grid-template-columns: minmax(0, 1fr); gap: 0.35rem; outline: none; }

/* A reply's height is reserved, so that the picture doesn't jump when one comes. */
.said { display: grid; align-items: center; min-height: 1.75rem; }
/* The rest of a step needs 33rem, so a reply or a score scrolls in what the window has beyond that.
   It's the reason, the other controls and layout.stet's least_room_height, so change it with those. */
.said { --reply-room: max(2.75rem, 100svh - 33rem); }
.said > * { max-height: var(--reply-room); padding-block: 1px; overflow-y: auto; }
/* It also has the room of the table's summary. */
.said > .score { max-height: calc(var(--reply-room) + 1.5rem); }
p { margin: 0; }
.reply { color: var(--destructive); }

.levels { display: flex; flex-wrap: wrap; gap: 2px 4px; margin: 0; padding: 0; list-style: none; font-size: 13px; }
.levels li { margin: 0; padding-inline: 0.35em; border-radius: 6px; background: var(--operator-tint); color: var(--operator-ink); }
.levels code { padding: 0; background: none; color: var(--foreground); font-size: inherit; font-weight: 700; word-spacing: -0.3em; }

.choices { display: grid; grid-template-columns: repeat(6, minmax(0, 1fr)); gap: 0.25rem; }
.choices button { padding-inline: 0; background: var(--value-tint); color: var(--value-ink); font-weight: 600; }

.score, .review { display: flex; flex-wrap: wrap; align-items: center; }
.score { gap: 0.25rem 0.75rem; }
.score strong { font-size: 1.1rem; }
.review button { width: 1.75rem; height: 24px; min-height: 0; text-align: center; }
.review [aria-current] { background: var(--selected); }
