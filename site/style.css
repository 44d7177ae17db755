@import "stet/look";

@palette { color: #a8325a; gray: warm }

/* The drawings rely on round ends, since a dash of no length is how they make a dot. */
svg { stroke-linecap: round; stroke-linejoin: round }
.figure { display: inline-block; width: 150px; overflow: visible }
.picture { display: inline-block; width: 80px }
