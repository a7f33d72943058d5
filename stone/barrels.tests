// Barrels and their loads, for the tests.
import ./barrel { Barrel, Fineness }
import ./blocks { xyz }
import ./loads { Load }
import ./mesh { Mesh }
import ./stress { Vector, limestone }
import ./structure { Structure }

pub const coarse = Fineness { up: 4, along: 1, through: 1 }

pub const nave = Barrel { bay_count: 2 }

// Returns the nave in limestone at the default fineness, and the point on top of its middle rib.
pub fn nave_and_top() -> (Structure, Int) {
  mesh = nave.mesh()
  (Structure(mesh, limestone), point_near(mesh, xyz(0.0, 5.3, 7.0)))
}

pub fn round_barrel(thickness: F64) -> Barrel {
  Barrel { span: 10.0, rise: 5.0, thickness, bay_count: 1, rib_depth: 0.0 }
}

// In limestone, it weighs about 9e6.
pub const stout = round_barrel(3.0)

pub fn point_near(mesh: Mesh, place: Vector) -> Int {
  mesh.nearest_point(place) else panic("it has points")
}

pub fn sideways(push: F64) -> Load { :push(xyz(push, 0.0, 0.0)) }

pub fn downward(point: Int, newtons: F64) -> Load { :force(point, xyz(0.0, 0.0, -newtons)) }
