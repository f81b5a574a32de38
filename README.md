# tilings

A Stet package that grows regular tilings of the sphere, the plane and the hyperbolic plane.
