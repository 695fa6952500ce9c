# One More Paperclip

A bluffing game on a branching chain of paperclips, served over TCP to any line-by-line client.
