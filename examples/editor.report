Allocated 6,924 bytes in 11 objects. Left at the end: 6,924 bytes.

Leaked 6,412 bytes in 10 objects, in or held by these rings:
  1 ring of Document.history + History.document: 1,324 bytes in 2 objects
  1 ring of Window.content + View.window + View.children + View.parent: 512 bytes in 3 objects
  1 ring of Window.content + View.window: 384 bytes in 2 objects
  1 ring of Timer.callback + Closure.timer: 96 bytes in 2 objects

Make these fields weak:
  1. View.window: recovers 640 bytes
  2. View.parent: recovers 4,352 bytes
  3. History.document: recovers 1,324 bytes
Recovered in all: 6,316 bytes. Left at the end: 608 bytes.

Left unfixed: 96 bytes in 2 objects, in or held by these rings:
  1 ring of Timer.callback + Closure.timer: 96 bytes in 2 objects
    Timer.callback can't be weak: Closure tick would be freed at line 45, but is used at line 47.
    Closure.timer is declared fixed.
    blink -Timer.callback-> tick -Closure.timer-> blink
