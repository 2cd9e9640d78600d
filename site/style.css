@import "stet/look";

@palette { color: #24476b; gray: warm }

.sheet { position: relative; width: 100%; }
.sheet canvas { display: block; width: 100%; }
