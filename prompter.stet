// Runs the step-by-step dialogue of a drawing editor's tools.

import ./geometry
import ./measurements

// No coordinate is further from 0 than this many micrometers.
export const max_coordinate = geometry.max_coordinate
