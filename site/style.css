@import "stet/look";
@import "./styles/drawing.css";
@import "./styles/scene.css";

@palette { color: #c8432f; gray: warm }

:root {
  --ink: #33241f;
  --paper: #fffaf0;
  --yolk: #ffc533;
}
