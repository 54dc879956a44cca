@import "stet/look";
@import "./styles/frame.css";
@import "./styles/board.css";

@palette { color: #0f766e; gray: warm }
