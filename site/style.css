@import "stet/look";

@palette { color: #17705a; gray: warm; buttons: ink }

/* The page is a newspaper: black print, a blue pen, a pencil, a highlighter and a red pencil. */
:root {
  --font-heading: "Iowan Old Style", Charter, Georgia, "Liberation Serif", serif;
  --font-size: 15px;
  --radius: 8px;

  --secondary: light-dark(#eee9dc, #302e2a);

  --paper: light-dark(#f7f3ea, #191816);
  --sheet: light-dark(#fffefa, #23221f);
  --heavy-rule: light-dark(#26231e, #9c968a);
  --light-rule: light-dark(#cfc8b8, #45423c);
  --print: light-dark(#1c1a16, #f2eee4);
  --pen: light-dark(#2450c2, #8fb1ff);
  --pencil: light-dark(#6a655b, #aca69a);
  --green: light-dark(#0e7052, #62d3a8);
  --green-wash: light-dark(#c9ecd9, #1d4a3b);
  --red: light-dark(#c4261d, #ff8d82);
  --red-wash: light-dark(#fde4df, #4a2623);
  --witness: light-dark(#7a3fc0, #c5a0f5);
  --amber: light-dark(#b97a00, #dfae42);
  --glow-color: light-dark(#ffc400, #96720a);
  --highlighter: light-dark(#ffe382, #5f4d15);
  --highlighter-wash: light-dark(#fff6d3, #342f1d);
}

html,
body { background: var(--paper); }

p,
h2 { margin: 0; }

.clue { color: var(--print); font-weight: 700; }
.entry { color: var(--pen); font-style: italic; }
.deduced { color: var(--green); }
.supposed { color: var(--sheet); font-weight: 700; -webkit-text-stroke: 0.035em var(--print); }

/* A pencil mark, in each of the parts that it can play in a step. */
.mark { display: grid; place-content: center; border-radius: 50%; color: var(--pencil); line-height: 1; }
.mark.option { background: var(--green); color: var(--sheet); font-weight: 700; }
.mark.chain_end { background: var(--pen); box-shadow: 0 0 0 1px var(--sheet), 0 0 0 2.5px var(--pen); color: var(--sheet); font-weight: 700; }

.mark:is(.crossed_out, .erased) {
  background-image: linear-gradient(135deg, transparent 47%, currentColor 48% 52%, transparent 53%);
}

.mark.crossed_out { background-color: var(--red-wash); box-shadow: 0 0 0 1px; color: var(--red); font-weight: 700; }
.mark.erased { outline: 1px dashed; color: var(--witness); }

/* The card of words beside the board. */
.scene {
  display: flex;
  flex-direction: column;
  gap: 0.7rem;
  padding: 1.1rem 1.25rem 1.25rem;
  border: 1px solid var(--light-rule);
  border-radius: var(--radius);
  background: var(--sheet);
}

.scene h2 { font-family: var(--font-heading); font-size: clamp(1.4rem, 4vw, 1.75rem); font-weight: 700; line-height: 1.15; letter-spacing: 0; }
.argument { font-size: 1.03rem; line-height: 1.5; }

.chips {
  display: flex;
  flex-wrap: wrap;
  align-items: center;
  gap: 0.35rem;
  margin: 0;
  padding: 0;
  list-style: none;
}

/* Forced colors would take away the shadows and backgrounds that these are drawn with. So they keep
   their drawing, and use the reader's colors for it. Shapes then have to tell apart what hues did. */
@media (forced-colors: active) {
  .board,
  .legend,
  .timeline {
    forced-color-adjust: none;
    color: CanvasText;
    --paper: Canvas;
    --sheet: Canvas;
    --heavy-rule: CanvasText;
    --light-rule: CanvasText;
    --print: CanvasText;
    --pencil: CanvasText;
    --green: CanvasText;
    --red: CanvasText;
    --witness: CanvasText;
    --muted-foreground: CanvasText;
    --pen: LinkText;
    --amber: Highlight;
    --ring: Highlight;
    --red-wash: Canvas;
    --glow-color: color-mix(in srgb, Highlight 40%, Canvas);
    --highlighter: color-mix(in srgb, Highlight 30%, Canvas);
    --highlighter-wash: color-mix(in srgb, Highlight 14%, Canvas);
  }

  .deduced { text-decoration: underline max(0.06em, 2px); text-underline-offset: 0.1em; }
  .mark.crossed_out { box-shadow: 0 0 0 2px; }
}
