@import "stet/look";

@palette { color: #e9b949; gray: cool }
