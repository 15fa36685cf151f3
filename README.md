# remeasure

Reprices a quoted archaeological dig from what was really found.
