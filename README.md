# timewarp
Aligns two sampled series by dynamic time warping, within limits on stretching, and reports where
they differ in pace and where in value.
