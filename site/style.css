@import "stet/look";

@palette { color: #f2a065; gray: warm }

:root { color-scheme: dark }

body { background: #17120f }
