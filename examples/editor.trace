# A small editor opens two dialogs and a document, and closes them all.
type App      512  windows[]
type Window   256  content
type View     128  window  children[]  parent
type Image    4096
type Timer    64   callback
type Closure  32   timer:fixed
type Document 1024 history
type History  300  document

new app App

new about Window
store app windows[0] about
new panel View
store about content panel
store panel window about
new logo View
store panel children[0] logo
store logo parent panel
new pixels Image
store logo children[0] pixels
drop pixels
drop logo
drop panel
drop about
use pixels
store app windows[0] null

new search Window
store app windows[0] search
new box View
store search content box
store box window search
drop box
drop search
use box
store app windows[0] null

# The timer fires after the program has let go of it, so it relies on its own ring.
new blink Timer
new tick Closure
store blink callback tick
store tick timer blink
drop tick
drop blink
use tick

new notes Document
new undo History
store notes history undo
store undo document notes
drop undo
use undo
drop notes
