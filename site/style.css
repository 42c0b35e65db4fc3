@import "stet/look";

html, body { margin: 0; height: 100%; overflow: hidden; background: #140d06; }

/* The browser mustn't magnify the page, since a canvas would take the pinch that undoes it. */
*, ::backdrop { touch-action: pan-x pan-y; }

main { color: #d9c3a0; font: 16px/1.35 "Iowan Old Style", "Palatino Linotype", Palatino, Georgia, serif; }
main > canvas, .close-up > canvas { position: fixed; inset: 0; width: 100%; height: 100%; touch-action: none; cursor: pointer; }
canvas.for-looking:focus-visible { outline: 2px solid #fff1d6; outline-offset: -4px; }
.notice { position: fixed; inset: 45% 1rem auto; text-align: center; }

/* The keyboard's fingertip is also the sign that the canvas has the focus. */
.for-keys { display: none; pointer-events: none; }
canvas:focus-visible ~ .for-keys { display: block; }
.fingertip { position: fixed; box-sizing: border-box; aspect-ratio: 1; translate: -50% -50%; border: 2px solid #fff1d6; border-radius: 50%; box-shadow: 0 0 0 2px #000a; }
.for-keys p { position: fixed; inset: 8px 8px auto; width: fit-content; margin: 0 auto; padding: 2px 12px; border-radius: 12px; background: #000c; text-align: center; }

/* The view fits the tablet above this box, so keep its parts inside. */
.panel {
  /* The canvas draws the bowl in the window's bottom left corner (src/draw/bowl.stet), and these leave room for it. */
  --bowl-room-across: 112px;
  --bowl-room-up: 100px;

  /* In a narrow window, what goes above the bowl is this wide. */
  --above-bowl-width: calc(var(--bowl-room-across) - 2 * 8px);

  --side-padding: 16px;
  position: fixed;
  inset: auto 0 0;
  box-sizing: border-box;
  min-height: 84px;
  padding: 10px var(--side-padding);
  display: grid;
  grid-template: "water trouble tools" auto "water caption tools" auto "water count tools" auto / 190px 1fr 190px;
  align-content: center;
  align-items: center;
  text-align: center;
  text-shadow: 0 1px 3px #000;
  pointer-events: none;
  user-select: none;
}

.panel p { margin: 0; }
.panel b, .label b { color: #fff1d6; font-weight: 600; font-variant-numeric: lining-nums tabular-nums; }
.water { grid-area: water; padding-left: calc(var(--bowl-room-across) - var(--side-padding)); text-align: left; white-space: nowrap; }
.caption { grid-area: caption; color: #fbe9c8; font-size: clamp(15px, 1.4vw, 20px); font-style: italic; }
.trouble { grid-area: trouble; color: #ffb088; }
.trouble span { display: inline-block; margin-right: 8px; }
.count { grid-area: count; }
.count span { white-space: nowrap; }
.tools { grid-area: tools; align-self: start; display: flex; justify-content: end; }
.panel button { color: #fbe9c8; pointer-events: auto; }

/* The buttons with words on them come and go, so their row is always kept. */
.offers { grid-area: tools; margin-top: 36px; min-height: 28px; display: flex; justify-content: end; gap: 4px; }
.worded { min-height: 28px; padding: 0 8px; border: 1px solid #7b5a38; background: #2a1b0e; color: #fbe9c8; font-size: 14px; white-space: nowrap; }
.worded:hover { background: #45301a; }
.worded.fire { border-color: #f0a060; background: #a8420f; }
.worded.fire:hover { background: #c04e14; }

/* Where that row has no room for it, this one goes by the bowl. */
.worded.tip { position: absolute; left: var(--bowl-room-across); top: 2px; padding: 0 4px; font-size: 13px; }

/* This goes in room that's spare, so that the panel doesn't grow when it appears. Its width keeps it clear of the count. */
.another { position: absolute; left: var(--bowl-room-across); bottom: 2px; width: 96px; color: #fbe9c8; font-size: 12px; line-height: 1.2; text-align: left; }
.another svg { margin-right: 0.25em; }

/* The look makes the icons' buttons larger for a finger. */
@media (pointer: coarse) {
  .offers { margin-top: 44px; min-height: 36px; }
  .worded { min-height: 36px; }
}

@media (max-width: 860px) {
  .panel {
    padding: 10px 8px 4px var(--bowl-room-across);
    grid-template: "trouble trouble trouble" auto "caption caption caption" auto "water offers tools" auto "count count count" auto / 1fr auto auto;
    font-size: 14px;
    text-align: left;
  }

  .water { padding: 0; white-space: normal; }
  .offers { grid-area: offers; margin: 0 4px; }
  .worded.tip { position: static; padding: 0 8px; font-size: 14px; }
  .another { position: static; grid-area: count; justify-self: end; width: auto; }
}

/* Text that may wrap has its room kept, so that the tablet doesn't jump when the words change. */
@media (max-width: 740px) {
  .panel { grid-template: "trouble trouble" auto "caption caption" auto "water tools" auto "count count" auto "offers offers" auto / 1fr auto; }
  .offers { margin: 2px 0; }
  .another { grid-area: water; max-width: calc(100% - 84px); text-align: right; }
  .caption { min-height: 2lh; align-content: end; }
}

@media (max-width: 500px) {
  .caption { min-height: 3lh; }
  .count { min-height: 2lh; }
  .another { position: absolute; inset: 8px auto auto 8px; grid-area: auto; width: var(--above-bowl-width); max-width: none; text-align: center; }
  .offers .worded { padding: 0 4px; font-size: 13px; }
  .worded.tip { position: absolute; inset: auto auto var(--bowl-room-up) 8px; width: var(--above-bowl-width); }
}

@media (max-width: 340px) {
  .tools button { width: 30px; min-width: 0; padding-inline: 0; }
}

dialog.wall, dialog.close-up {
  inset: 0;
  box-sizing: border-box;
  width: 100%;
  max-width: none;
  height: 100%;
  max-height: none;
  margin: 0;
  padding: 0;
  display: block;
  border: 0;
  border-radius: 0;
}

/* The schoolroom's wall is mud brick, under a roof of reeds, with the tablets along its shelves. */
dialog.wall {
  background: linear-gradient(110deg, #ffd9902e, #2a140600 40%, #2a140670), url("/mud-brick.svg") local, #c4a677;
  color: #2e1c0c;
}

.wall > header {
  position: sticky;
  top: 0;
  z-index: 1;
  margin: 0;
  padding: 10px 12px;
  display: flex;
  justify-content: space-between;
  align-items: center;
  gap: 8px;
  border-bottom: 8px solid #3a2410;
  background: repeating-linear-gradient(90deg, #24170a 0 2px, #4c3719 2px 7px, #3b2a12 7px 11px);
  box-shadow: 0 8px 14px #2a140680;
}

.wall h2 { margin: 0; color: #fbe9c8; font: inherit; font-size: clamp(18px, 3vw, 26px); text-shadow: 0 1px 3px #000; }
.wall .worded { min-height: 36px; }
.wall ol { margin: 0; padding: 0 0 32px; display: grid; grid-template-columns: repeat(auto-fill, minmax(min(300px, 100%), 1fr)); list-style: none; outline: 0; }

/* An empty wall has one bare shelf, some way below its notice. */
.wall ol:empty { margin-top: 96px; padding: 0; height: 14px; background: linear-gradient(#96693a, #4a2e14); box-shadow: 0 8px 10px #2a140699; }
.wall li { margin: 0; min-height: 250px; display: grid; grid-template: auto 1fr / 1fr auto; align-items: start; }
.wall li > .worded { margin: 12px 24px 0 0; }

.niche {
  grid-column: 1 / -1;
  box-sizing: content-box;
  padding: 32px 24px 0;
  aspect-ratio: 16 / 9;
  display: grid;
  place-items: center;
  border-bottom: 14px solid;
  border-image: linear-gradient(#5a3a1c calc(100% - 14px), #96693a calc(100% - 13px), #4a2e14) 14;
  box-shadow: 0 12px 10px -6px #2a140699;
}

.niche button { width: 100%; border-radius: 8% / 14%; }
.niche button:hover { filter: brightness(1.08); }
.niche canvas { display: block; width: 100%; border-radius: 8% / 14%; box-shadow: 10px 2px 10px #2a1406b0; }
.niche svg { width: 56px; height: 56px; opacity: 0.6; }
.slip { padding: 4px 10px; border-radius: 4px; background: #f1e2c2; box-shadow: 3px 3px 5px #2a140660; font-variant-numeric: lining-nums; }
.wall > .slip { max-width: min(26em, 100% - 32px); margin: 48px auto 0; padding: 16px 20px; font-size: 18px; text-align: center; }
.wall li .slip { width: fit-content; margin: 12px 8px 0 24px; }
.slip time { display: block; font-size: 13px; }

dialog.close-up { background: #140d06; color: inherit; }

/* The view fits the tablet above this box, as it does above the panel. */
.label {
  position: fixed;
  inset: auto 0 0;
  margin: 0;
  padding: 8px 12px;
  display: flex;
  flex-wrap: wrap;
  justify-content: space-between;
  align-items: center;
  gap: 4px 16px;
  border-top: 1px solid #7b5a38;
  background: #140d06;
  font-size: clamp(14px, 1.4vw, 16px);
  line-height: 20px;
}

.label p { margin: 0; }
.label ul { margin: 0; padding: 0; display: flex; flex-wrap: wrap; gap: 0 1em; list-style: none; }
.label li { margin: 0; }
.label .buttons { display: flex; flex-wrap: wrap; align-items: center; gap: 4px; }
.label button { color: #fbe9c8; }
