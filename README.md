# Hidden Bike Move Finder

`bikemoves` chains bike share trips bike by bike, to uncover unrecorded van moves and to put bounds on
how many bikes each station held.
