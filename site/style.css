@import "stet/look";

@palette { color: #17705a; gray: warm; buttons: ink }

/* The page is a newspaper: black print, a blue pen, a pencil, a highlighter and a red pencil. */
:root {
  --font-heading: "Iowan Old Style", Charter, Georgia, "Liberation Serif", serif;
  --font-size: 15px;
  --radius: 8px;

  --paper: light-dark(#f7f3ea, #191816);
  --sheet: light-dark(#fffefa, #23221f);
  --heavy-rule: light-dark(#26231e, #9c968a);
  --light-rule: light-dark(#cfc8b8, #45423c);
  --print: light-dark(#1c1a16, #f2eee4);
  --pen: light-dark(#2450c2, #8fb1ff);
  --pencil: light-dark(#6a655b, #aca69a);
  --green: light-dark(#0e7052, #62d3a8);
  --green-wash: light-dark(#c9ecd9, #1d4a3b);
  --red: light-dark(#c4261d, #ff8d82);
  --red-wash: light-dark(#fde4df, #4a2623);
  --amber: light-dark(#b97a00, #dfae42);
  --highlighter: light-dark(#ffe382, #5f4d15);
  --highlighter-wash: light-dark(#fff6d3, #342f1d);
}

html,
body { background: var(--paper); }

.clue { color: var(--print); font-weight: 700; }
.entry { color: var(--pen); font-style: italic; }
.deduced { color: var(--green); }
