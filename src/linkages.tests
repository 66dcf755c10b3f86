// Descriptions that more than one module's tests use.

// The crank turns about the origin and the rocker about (4, 0), and the coupler joins B to C. Each
// of `b` and `c` is an x and a y. Every axis is along z, so `d_z` only slides D along its own.
pub fn four_bar(motors: Str, b: Str, c: Str, d_z: Int = 0) -> Text {
  """
    links ground crank coupler rocker
    hinge A ground crank
    hinge B crank coupler
    hinge C coupler rocker
    hinge D ground rocker
    motors {motors}
    pose p
    A at 0 0 0 axis 0 0 1
    B at {b} 0 axis 0 0 1
    C at {c} 0 axis 0 0 1
    D at 4 0 {d_z} axis 0 0 1
    """
}
