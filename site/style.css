@import "stet/look";

@palette { color: #e9b949; gray: warm }

:root {
  --radius: 9px;
  --font-size: 14px;
  color-scheme: dark;

  /* The room that the header and the dock take from the window's top and bottom, with a gap. What
     floats over the prairie keeps clear by these, so a rule that changes either's height sets its
     room too. */
  --header-room: 98px;
  --dock-room: 130px;
  --dock-width: 1000px;
}

html, body { margin: 0; height: 100%; overflow: hidden; background: #1d2a1a; }
canvas { position: fixed; inset: 0; width: 100%; height: 100%; touch-action: none; }
canvas.placing { cursor: crosshair; }
canvas.movable { cursor: grab; }
canvas.movable:active { cursor: grabbing; }

.panel {
  border: 1px solid #fff2;
  border-radius: 14px;
  background: #10170fd9;
  box-shadow: 0 4px 24px #0004;
}

.no-gpu { position: fixed; inset: 45% 1rem auto; text-align: center; }

/* The keyboard's pointer, which only shows while it has the focus */

.crosshair {
  position: fixed;
  inset: 0;
  width: 34px;
  height: 34px;
  margin: auto;
  border-radius: 50%;
  background: radial-gradient(circle, #fff 2px, #000 3px, transparent 4px);
  box-shadow: 0 0 0 2px #000;
  pointer-events: none;
  opacity: 0;
}

.crosshair:focus { outline: 2px solid #fff; outline-offset: -2px; opacity: 1; }
.crosshair:not(:focus) + p { display: none; }

#crosshair-keys {
  position: fixed;
  inset: auto 0 var(--dock-room);
  width: fit-content;
  margin: auto;
  padding: 4px 12px;
  pointer-events: none;
}

/* The title and the figures */

main > header {
  position: fixed;
  inset: 14px 16px auto 22px;
  display: grid;
  grid-template-columns: 1fr auto;
  align-items: start;
  gap: 0 16px;
  pointer-events: none;
}

h1 {
  margin: 0;
  font: italic 500 26px/1.25 "Iowan Old Style", Palatino, Georgia, serif;
  letter-spacing: 0;
}

hgroup, hgroup p, #overload { margin: 0; color: #fff6df; text-shadow: 0 1px 2px #000, 0 0 6px #000a, 0 0 18px #000a; }
#keeping { color: #ffd25e; font-weight: 600; }

/* Its room is kept while it's empty, so that it doesn't come to lie over the whole scene. */
#overload { grid-column: 1 / -1; min-height: 20px; line-height: 20px; color: #ffd25e; font-weight: 600; }

.figures { display: flex; gap: 18px; margin: 0; padding: 6px 16px; pointer-events: auto; }
.figures div { min-width: 3.2em; }
.figures dt { font-size: 11px; color: #c5c9b4; white-space: nowrap; }
.figures dd { margin: 0; font-size: 17px; line-height: 1.2; font-variant-numeric: tabular-nums; white-space: nowrap; }
.figures .cut-off *, .figures .missed * { color: #ff9482; }
.figures .strain { align-content: center; margin: 0 -8px; padding: 0 8px; border-radius: 8px; cursor: help; }
.figures .too-high { background: #ffb020; }
.figures .too-high * { color: #1c1503; font-weight: 600; }
#waiting { color: #ffd25e; }

/* The card about what's pointed at. It hangs under the header unless there's room beside the dock,
   except that it stands on the dock in a phone's layouts, which are further down. */

aside { position: fixed; inset: var(--header-room) auto auto 16px; max-width: 250px; padding: 10px 14px; pointer-events: none; }
aside h2 { margin: 0 0 4px; font-size: 15px; }
aside p { margin: 3px 0 0; font-size: 13px; line-height: 1.35; color: #dfe2d0; }

@media (min-width: 1460px) {
  aside { inset: auto auto 12px 12px; box-sizing: border-box; width: calc((100vw - var(--dock-width)) / 2 - 24px); }
}

/* In a short window, and wherever it stands on the dock, it's wider and its sentences run on. */
@media (max-height: 480px), (max-width: 680px), (pointer: coarse) and (orientation: landscape) and (max-height: 680px) {
  aside { max-width: 310px; }
  aside p { display: inline; margin-right: 0.3em; }
}

/* The dock */

main > footer {
  position: fixed;
  inset: auto 0 12px;
  box-sizing: border-box;
  width: min(var(--dock-width), 100% - 16px);
  margin: auto;
  padding: 10px 12px;
}

.top { display: flex; align-items: center; }
.settings label + label { margin-top: 14px; }
.controls { display: flex; flex-wrap: wrap; justify-content: space-between; gap: 8px; margin-top: 8px; }
.playback { display: flex; }

.round { display: flex; flex: 1; align-items: center; gap: 12px; min-width: 0; height: 40px; margin-right: 10px; }
.round p { display: grid; min-width: 6.6em; margin: 0 4px; line-height: 1.3; font-variant-numeric: tabular-nums; }
.round p span { font-size: 12px; color: #c5c9b4; }
.round ol { display: flex; flex: 1; min-width: 0; height: 100%; margin: 0; padding: 0; list-style: none; }
.round li { display: flex; flex: 1; align-items: end; justify-content: center; min-width: 0; max-width: 64px; margin: 0; }

.round li span {
  width: 86%;
  background-image: linear-gradient(transparent 28%, currentColor 28%);
  opacity: 0.42;
  transition: opacity 0.9s;
}

.round li:hover span,
.round li[aria-current="true"] span { opacity: 1; filter: drop-shadow(0 0 6px currentColor); transition-duration: 0.05s; }

/* The guide */

.guide { width: min(36rem, 100% - 24px); max-width: none; }
.guide h2 { outline: none; }
.guide h3 { margin: 14px 0 4px; font-size: 15px; }
.guide ul { margin: 0; }
.guide p { color: inherit; }
.guide .shortcuts { display: block; columns: 2; column-gap: 28px; }

/* Narrower windows. Each of these adds to those before it. */

/* The figures take two rows, however many there are, so a new one doesn't make the header taller. */
@media (max-width: 1150px) {
  main > header { grid-template-rows: 1fr auto; }
  .figures { display: grid; grid: auto auto / auto-flow auto; grid-row: span 2; gap: 0 10px; padding: 2.5px 12px; }
  .figures div { min-width: auto; }
  .figures dt { line-height: 15px; }
  .figures dd { font-size: 15px; }
  .figures .strain { grid-row: span 2; margin-left: 0; }
  hgroup p, #overload { font-size: 12px; }
  #overload { grid-column: 1; }
}

@media (max-width: 1040px) {
  .tools span, .put-back span, .scenes span { display: none; }
}

/* The figures go under the title. */
@media (max-width: 770px) {
  :root { --header-room: 126px; }
  main > header { inset: 8px 8px auto; grid: none / 100%; }
  h1 { font-size: 20px; }
  hgroup, #overload { padding: 0 6px; }
  .figures { display: flex; grid-row: auto; justify-content: space-between; gap: 4px; margin-top: 6px; }
  .figures dd { font-size: 14px; }
  .sharings button { padding: 0 6px; font-size: 12px; }
}

/* The dock tightens, and the card stands on it, right across the window. */
@media (max-width: 680px) {
  :root { --dock-room: 112px; }
  aside { inset: auto 8px var(--dock-room); max-width: none; }
  #crosshair-keys { inset: 184px 0 auto; font-size: 12px; } /* It makes way for the card. */
  main > footer { bottom: 8px; padding: 8px; }
  .controls { gap: 8px 4px; }
  .tools { flex: 1; min-width: 0; }
  .tools button { flex: 1; min-width: 0; padding: 0; }
  .round { gap: 0; margin-right: 4px; }
  .round p:only-child { font-size: min(12px, 3.4vw); line-height: 1.1; }
}

/* The sharings take a third row of the dock. */
@media (max-width: 560px) {
  :root { --dock-room: 168px; }
  .sharings { order: 1; width: 100%; }
  .sharings button { flex: auto; padding: 0 2px; font-size: min(13px, 3.75vw); }
}

@media (max-width: 480px) {
  /* Some hints take two lines here. A change of tool mustn't push the figures down over the masts. */
  #hint { min-height: 2lh; }
  .figures { display: grid; justify-content: stretch; gap: 0 6px; }
  #overload { min-height: 32px; margin-top: 2px; line-height: 16px; }

  /* Five buttons of a finger's full width would leave no room for the round's slots. */
  .top > button { width: 9vw; min-width: 0; padding-inline: 0; }
}

/* A touch screen that's held sideways */

@media (pointer: coarse) and (orientation: landscape) and (min-width: 640px) {
  /* A busy relay's card lists many slots. It grows wider with what it says, so that it stays short.
     card.stet sets --letters to the length of its text. */
  aside { box-sizing: border-box; max-width: clamp(260px, var(--letters) * 1.3px, 100% - 32px); }

  /* The header and the dock keep to two rows each, and the card stands on the dock. */
  @media (max-height: 680px) {
    :root { --dock-room: 104px; }

    main > header { inset: 2px 4px auto 10px; grid: none / minmax(0, 1fr) auto; gap: 0 8px; }
    main > header hgroup { display: contents; }
    h1 { overflow: hidden; font-size: 20px; white-space: nowrap; text-overflow: ellipsis; }
    hgroup p, #overload { padding: 0; font-size: 12px; line-height: 14px; }
    #hint { grid-area: 2 / 1; align-self: center; max-height: 2lh; overflow: hidden; }
    #keeping, #overload { grid-column: 1 / -1; }
    #overload { min-height: 1lh; }
    .figures { display: flex; grid-area: 1 / 2 / 3; gap: 10px; margin: 0; padding: 0 8px 0 12px; border-radius: 9px; }
    .figures dt { line-height: 14px; }
    .figures dd { font-size: 14px; line-height: 16px; }

    aside { inset: auto auto var(--dock-room) 4px; width: auto; padding: 4px 10px; font-size: 12px; line-height: 15px; }
    aside p { font: inherit; }
    aside h2 { margin: 0 0 2px; font-size: 14px; }
    #crosshair-keys { inset: auto 0 var(--dock-room); font-size: 12px; }

    main > footer { bottom: 4px; width: min(var(--dock-width), 100% - 8px); padding: 1px 4px 3px; }
    .controls { flex-wrap: nowrap; gap: 4px; margin-top: 2px; }
    .tools, .playback { flex: none; }
    .tools span { display: none; }
    .tools button { flex: none; width: 40px; padding: 0; }
    .sharings { flex: 0 1 auto; min-width: 0; }
    .sharings button { flex: auto; padding: 0 6px; font-size: 13px; line-height: 1.1; white-space: normal; }
  }

  /* The title gives way, except to a screen reader. Settings and the scenes fit above the dock. */
  @media (max-height: 420px) {
    h1 { position: absolute; clip-path: inset(50%); }
    #hint { grid-row: 1 / 3; }
    .settings small { display: none; }
    .scene-list [role="menu"] { display: grid; grid: repeat(3, auto) / auto-flow 9em; }
  }
}
