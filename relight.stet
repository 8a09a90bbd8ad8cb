// Recovers a surface's slopes and colors from photographs that were lit from different sides, and
// renders it under new light.
