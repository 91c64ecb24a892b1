// What the cellar holds.
import ./field { Details }
import ./label { Label }

// A wine, whatever its vintage or bottle size.
pub data Wine { name: Label, details: Details }
