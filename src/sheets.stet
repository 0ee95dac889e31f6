// A sheet is all that has been entered for one claim. Nothing that's worked out is kept in it.
import ./money { Amount }

pub data Sheet { traveler: Text = "", purpose: Text = "", advance: Amount = 0 }
