@import "stet/look";

@palette { color: #d6452f; gray: warm }

:root {
  --ink: #33283a;
}
