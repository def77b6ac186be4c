@import "stet/look";
@palette { color: #e8a93c; gray: cool }

:root { --font-size: 14px; --spacing: 3.5px; --night: #0d0f1b; --brass: #e8bd6e; }
html, body { height: 100%; overflow: hidden; background: var(--night); }

main.dark { display: grid; grid-template: auto minmax(0, 1fr) auto / minmax(0, 1fr); height: 100dvh; background: var(--night); }

.board { position: relative; overflow: hidden; }
.board canvas { position: absolute; inset: 0; width: 100%; height: 100%; touch-action: none; outline-offset: -2px; }
.board .alert { position: absolute; inset: 40% 1rem auto; width: fit-content; margin: auto; }

.edge-name { position: absolute; translate: -50% -100%; font-size: 11px; line-height: 12px; color: var(--brass); pointer-events: none; }

.jack-number { position: absolute; translate: 0 -50%; font-size: 11px; color: var(--muted-foreground); pointer-events: none; }
.jack-number.leftward { translate: -100% -50%; }

.stream-number {
  position: absolute; translate: -50% -50%; box-sizing: border-box; width: 24px; height: 15px;
  border: 1px solid; border-radius: 4px; background: var(--night);
  font-size: 11px; font-weight: bold; line-height: 13px; text-align: center; color: white; pointer-events: none;
}

/* A floating panel isn't placed beside an element that has no size. */
.pointer-spot { position: absolute; width: 1px; height: 1px; pointer-events: none; }
.pointer-label {
  min-width: 0; padding: 3px 9px; border: 1px solid #ffffff30; border-radius: 6px;
  background: #0d0f1be6; box-shadow: none; font: inherit; animation: none; pointer-events: none;
}
.pointer-label p { margin: 0; white-space: pre-line; }
.pointer-label .long { font-size: 10px; line-height: 1.1; }

/* The masthead's height is fixed, so that the board doesn't move as the notice changes. */
main > header { display: flex; align-items: center; gap: 2rem; height: 62px; padding: 6px 44px 0; }
h1 { margin: 0; font: italic 500 22px/1 Georgia, "Times New Roman", serif; color: var(--brass); white-space: nowrap; }
.words { flex: 1; min-width: 0; }
.words p { margin: 0; line-height: 1.35; }
.words .hint { font-size: 12px; color: var(--brass); opacity: 0.85; }
.words .hint strong:not(:empty) { margin-right: 0.75em; color: white; }
header dl { display: flex; gap: 1.5rem; margin: 0; text-align: right; }
header dt { font-size: 10px; letter-spacing: 0.1em; text-transform: uppercase; color: var(--muted-foreground); }
header dd { margin: 0; line-height: 1.2; font-variant-numeric: tabular-nums; }

main.explaining { grid-template-rows: auto minmax(0, 1fr) auto auto; }
.stepper { display: flex; align-items: center; gap: 4px 0.5rem; margin: 2px 44px 6px; padding: 4px 8px; border: 1px solid #e8bd6e60; border-radius: var(--radius); }
.stepper input { flex: 1; min-width: 0; }
.stepper .play { width: 4em; }
.stepper .broken { flex: none; width: 5.6em; margin: 0; white-space: nowrap; font-variant-numeric: tabular-nums; }

main > footer { display: flex; flex-wrap: wrap; align-items: center; justify-content: space-between; gap: 6px 0.75rem; padding: 4px 44px 12px; }
main > footer .ghost:not(.icon) { padding-inline: 8px; }
main > footer > *, main > footer label { display: flex; align-items: center; flex: none; }
/* A group that's wider than the screen makes its plain buttons narrower. */
main > footer > * { max-width: 100%; }
main > footer .ghost { flex-shrink: 1; min-width: 0; }
main > footer label { gap: 0.5rem; font-weight: normal; color: var(--muted-foreground); }
main > footer input[type=range] { width: 6.5rem; }
.settings { gap: 1.25rem; }
.tools > :first-child { margin-right: 2px; }
.tools > div { position: static; }

dialog.help { width: 40rem; }
dialog.help h2 { outline: none; }
dialog.help p { color: inherit; }

@media (width < 1200px) {
  main > header { display: grid; grid-template-columns: 1fr auto; gap: 2px 0.75rem; align-content: start; height: 76px; }
  main.explaining > header { height: 92px; }
  .words { order: 1; grid-column: span 2; font-size: 12px; }
}

@media (width < 900px) {
  main > header, main.explaining > header { height: 108px; padding: 8px 12px 0; }
  h1 { font-size: 17px; white-space: normal; }
  header dl { gap: 0.6rem; font-size: 12px; }
  header dt { font-size: 8px; }
  .words .notice { min-height: 2.7em; }
  .words .hint { font-size: 11px; }
  main > footer { justify-content: center; gap: 2px 0.5rem; padding: 4px 8px 10px; }
  main > footer button, .stepper button { padding-inline: 8px; }
  .stepper { margin: 0 8px; padding: 3px 4px; column-gap: 4px; }
  .stepper .play { width: 3.4em; }
}

@media (width < 560px) {
  .stepper { flex-wrap: wrap; }
  .stepper input { order: 1; flex-basis: 100%; }
  .stepper .broken { flex: 1; font-size: 12px; text-align: center; }
}

@media (width < 400px) {
  main > header, main.explaining > header { height: 128px; }
}

@media (width < 340px) {
  main > footer button, main > footer .ghost:not(.icon) { padding-inline: 6px; }
}

/* A phone on its side has no height to spare. */
@media (height < 500px) and (orientation: landscape) {
  main > header, main.explaining > header { display: flex; height: 52px; padding-top: 0; }
  main.explaining > header > :not(.words), main:not(.explaining) .hint { display: none; }
  h1 { max-width: 7.5em; font-size: 17px; white-space: normal; }
  .words .notice { min-height: 0; }
  main > footer { flex-wrap: nowrap; justify-content: start; overflow-x: auto; }
}

/* Its row of controls has to be swiped, so those that are needed most come first. */
@media (height < 500px) and (orientation: landscape) and (width < 1200px) {
  .tools { order: -1; }
}
