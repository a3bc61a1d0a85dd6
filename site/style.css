@import "stet/look";

@palette { color: #e0a850 }

.stage { display: block; width: 100%; height: auto }
