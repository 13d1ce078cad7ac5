@import "stet/look";

@palette { color: #b4472f; gray: warm }

main { height: 100dvh; }
.stage { position: relative; height: 100%; }
canvas { position: absolute; inset: 0; width: 100%; height: 100%; }
