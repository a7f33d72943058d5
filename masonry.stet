// Finds the stresses in masonry, with the solver in vault.stet.

pub module

import ./stone/barrel
import ./stone/bearing
import ./stone/joint
import ./stone/joint_forces
import ./stone/loads
import ./stone/mesh
import ./stone/problem
import ./stone/pushing
import ./stone/response
import ./stone/stress
import ./stone/structure
import ./stone/thrust
import ./vault

pub type Vector = stress.Vector
pub type Stone = stress.Stone
pub type Stress = stress.Stress

pub const limestone: Stone = stress.limestone

pub type Mesh = mesh.Mesh
pub type Axis = mesh.Axis
pub type Freedom = mesh.Freedom

pub type Barrel = barrel.Barrel
pub type Fineness = barrel.Fineness
pub type BadBarrel = barrel.BadBarrel

pub type Structure = structure.Structure
pub type Load = loads.Load
pub type Response = response.Response
pub type Problem = problem.Problem

pub type Joint = joint.Joint
pub type JointReport = bearing.JointReport
pub type Pressure = bearing.Pressure
pub type Verdict = bearing.Verdict
pub type BadJoint = joint_forces.BadJoint
pub type JointFlaw = joint.JointFlaw
pub type BadFriction = structure.BadFriction

pub type ThrustReport = thrust.ThrustReport
pub type ThrustLine = thrust.ThrustLine
pub type Crossing = thrust.Crossing
pub type LoadAlongNave = loads.LoadAlongNave
pub type PushLimits = pushing.PushLimits

// A Structure lends out its stiffness and its factor.
pub type Matrix = vault.Matrix
pub type Factor = vault.Factor
