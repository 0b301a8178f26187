// A box whose sides run along the axes.
import vectors { Vec3 }

// The lowest and highest corners.
pub data Bounds { low: Vec3<F64>, high: Vec3<F64> }

pub fn Bounds.size(self) -> Vec3<F64> { @high - @low }

pub fn Bounds.volume(self) -> F64 { product(@size()) }

pub fn product(sides: Vec3<F64>) -> F64 { sides.x * sides.y * sides.z }
