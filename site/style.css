@import "stet/look";
@import "./styles/frame.css";
@import "./styles/questions.css";
@import "./styles/chart.css";
@import "./styles/receipts.css";
@import "./styles/results.css";
@import "./styles/charter.css";
@import "./styles/welcome.css";

@palette { color: #1d4e89 }
