@import "stet/look";

/* The build works out the page's colors from this one. `stet doc PAGE-PARTS.look` has the other settings, and the classes. */
@palette { color: #2a5bd7 }

#stage { display: block; width: 100%; height: 400px }
#board { display: block; width: 100%; height: 230px }
