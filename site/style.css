@import "stet/look";
@import "./styles/frame.css";
@import "./styles/board.css";
@import "./styles/hand.css";
@import "./styles/attention.css";
@import "./styles/cards.css";
@import "./styles/forms.css";

@palette { color: #0f766e; gray: warm }
