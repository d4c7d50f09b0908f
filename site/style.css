@import "stet/look";
@import "./styles/drawing.css";
@import "./styles/scene.css";
@import "./styles/page.css";
@import "./styles/masthead.css";
@import "./styles/choices.css";
@import "./styles/welcome.css";
@import "./styles/workbench.css";
@import "./styles/stockroom.css";
@import "./styles/pause-card.css";
@import "./styles/verdict.css";
@import "./styles/story.css";
@import "./styles/notices.css";
@import "./styles/high-contrast.css";

@palette { color: #c8432f; gray: warm }

:root {
  --ink: #33241f;
  --paper: #fffaf0;
  --cream: #f7ead0;
  --yolk: #ffc533;
  --cocoa: #3a251d;
  --radius: 10px;
  --font-heading: "Iowan Old Style", "Palatino Linotype", Georgia, "Liberation Serif", serif;
}

.action-roll { --action: #dc4f3e }
.action-pull { --action: #58a340 }
.action-puff { --action: #2fb5ad }
.action-drip { --action: #4b8be0 }
.action-spark { --action: #f28a2e }
.action-ring { --action: #9a6bc9 }
.action-crack, .action-sunrise { --action: var(--yolk) }

.action { display: inline-flex; align-items: center; gap: 0.1em; font-weight: 600; color: color-mix(in oklab, var(--action) 62%, black) }
.action svg { width: 1.35em; height: 1.35em }
