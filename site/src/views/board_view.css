.frame {
  display: grid;
  grid-template: ". letters" 1.25rem "numbers board" auto / 1.25rem minmax(0, 1fr);
  user-select: none;
}

.letters,
.numbers {
  display: grid;
  place-items: center;
  color: var(--muted-foreground);
  font-size: 0.75rem;
  font-weight: 600;
}

.letters { grid-area: letters; grid-template-columns: repeat(9, 1fr); }
.numbers { grid-area: numbers; justify-items: start; }

/* Everything on the board is sized in cqw, so that it scales as one drawing. */
.board {
  grid-area: board;
  container-type: inline-size;
  position: relative;
  display: grid;
  grid-template: repeat(9, minmax(0, 1fr)) / repeat(9, minmax(0, 1fr));
  aspect-ratio: 1;
  background: var(--sheet);
  outline: 3px solid var(--heavy-rule);
  outline-offset: 0;
  box-shadow: 0 14px 34px -14px rgb(40 30 10 / 0.45);
}

.square {
  all: unset;
  position: relative;
  display: grid;
  place-items: center;
  cursor: pointer;
  touch-action: manipulation;
  transition: background-color 160ms;
  /* The rules are shadows, so that every square is the same size. */
  box-shadow: var(--right, 0 0), var(--below, 0 0), inset -1px -1px var(--light-rule);
}

.square:is(:nth-child(9n + 3), :nth-child(9n + 6)) { --right: inset -2px 0 var(--heavy-rule); }

.square:is(:nth-child(n + 19):nth-child(-n + 27), :nth-child(n + 46):nth-child(-n + 54)) {
  --below: inset 0 -2px var(--heavy-rule);
}

[data-light="house"] { background-color: var(--highlighter-wash); }
[data-light="pattern"] { background-color: var(--highlighter); }
[data-light="answer"] { background-color: var(--green); }
[data-light="wrong"] { background-color: var(--red-wash); }
.square.cursor { outline: 3px solid var(--pen); outline-offset: -3px; }

@media (hover: hover) {
  .square:hover { background-image: linear-gradient(#8882, #8882); }
}

.digit { font-size: 6.4cqw; line-height: 1; }
[data-light="wrong"] .digit { color: var(--red); text-decoration: underline wavy 0.3cqw; text-underline-offset: 0.7cqw; }

[data-light="answer"] .digit { color: var(--sheet); font-weight: 700; }

[data-light="witness"]::after {
  content: "";
  position: absolute;
  inset: 11%;
  border: 0.4cqw solid var(--witness);
  border-radius: 50%;
}

.marks {
  position: absolute;
  inset: 6%;
  display: grid;
  grid-template: repeat(3, minmax(0, 1fr)) / repeat(3, minmax(0, 1fr));
  font-size: max(2.35cqw, 10px);
}

/* Marks that share a square with a digit line up along its foot. */
.digit:has(+ .marks) { margin-bottom: 2.4cqw; }
.digit + .marks { display: flex; align-items: end; justify-content: center; }
.digit + .marks .mark { width: 3.2cqw; height: 3.2cqw; background-color: var(--sheet); }

.reach {
  position: absolute;
  inset: 6% 8% 8% 6%;
  display: grid;
  place-content: center;
  border-radius: 1cqw;
  background: color-mix(in srgb, var(--glow-color) var(--glow), transparent);
  font-size: max(2cqw, 9px);
  line-height: 1.15;
  text-align: center;
}

.reach.beyond {
  background: repeating-linear-gradient(135deg, #8882 0 2px, transparent 2px 7px);
  color: var(--pencil);
}

/* On a small board, every count gets a line of its own. */
@container (max-width: 28rem) {
  .reach:not(.beyond) { word-spacing: 10cqw; }
}

@media (prefers-reduced-motion: no-preference) {
  [data-light="answer"] .digit { animation: arrive 260ms ease-out; }
}

@keyframes arrive {
  from { scale: 0.35; }
}

/* All the rules are one color here, and the cursor may be close to it. */
@media (forced-colors: active) {
  .board { box-shadow: none; }
  .square:is(:nth-child(9n + 3), :nth-child(9n + 6)) { --right: inset -3px 0 var(--heavy-rule); }

  .square:is(:nth-child(n + 19):nth-child(-n + 27), :nth-child(n + 46):nth-child(-n + 54)) {
    --below: inset 0 -3px var(--heavy-rule);
  }

  .square.cursor { outline-width: 5px; outline-offset: -5px; }
  [data-light="answer"] .digit { font-weight: normal; }
  [data-light="answer"] .erased { outline-color: var(--sheet); outline-offset: 1px; }
}
