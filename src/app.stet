// The game, together with where the player is in its pages.
import ./workshop { Workshop }

pub data App { shop: Workshop, row: Size = 0 }
