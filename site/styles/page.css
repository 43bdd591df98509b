/* Old paper and ink, with one red thread for the story. */
:root {
  --font-heading: "Iowan Old Style", "Palatino Linotype", Palatino, Charter, Georgia, "Liberation Serif", serif;
  --radius: 8px;
  --paper: light-dark(#fffdf7, #1e1b18);
  --desk: light-dark(#f5eddd, #161311);
  --rule: light-dark(#e4d9c3, #3b352e);
  --ink: light-dark(#2c241c, #f1e9db);
  --faint-ink: light-dark(#6c5f4f, #b3a794);
  --thread: light-dark(#c3331a, #ff7d5e);
  --guess: light-dark(#8a5a00, #f2c14e);
  --background: var(--paper);
  --card: var(--paper);
  --popover: var(--paper);
}

body { background: var(--desk); color: var(--ink) }

.page { display: flex; flex-direction: column; height: 100dvh }
.page > main { display: flex; flex: 1; gap: 14px; min-height: 0; padding: 0 14px 14px }

.masthead { display: flex; flex-wrap: wrap; align-items: center; gap: 8px; padding: 9px 14px 9px 18px }
.masthead hgroup { display: flex; flex: 1; align-items: baseline; gap: 14px; margin: 0 }
.masthead h1 { margin: 0; font-size: 1.55rem; white-space: nowrap }
.masthead hgroup p { margin: 0; color: var(--faint-ink); font-size: 0.875rem }

/* Each place has a hue. The bars also carry their places' names, so nothing rests on color alone. */
[data-color] { --place: light-dark(oklch(0.84 0.085 var(--hue)), oklch(0.47 0.08 var(--hue))) }
[data-color="0"] { --hue: 240 }
[data-color="1"] { --hue: 355 }
[data-color="2"] { --hue: 125 }
[data-color="3"] { --hue: 60 }
[data-color="4"] { --hue: 195 }
[data-color="5"] { --hue: 155 }
[data-color="6"] { --hue: 275 }
[data-color="7"] { --hue: 95 }
[data-color="8"] { --hue: 315 }
[data-color="9"] { --hue: 30 }

.panel {
  flex: none;
  width: clamp(320px, 30vw, 440px);
  padding: 4px 16px 14px;
  overflow-y: auto;
  border: 1px solid var(--rule);
  border-radius: 12px;
  background: var(--paper);
}

.panel [role="tablist"] { margin-bottom: 12px }
.panel [role="tab"] { font-size: 0.85rem }
.panel [role="tabpanel"] { display: block; margin: 0; padding: 0 }
