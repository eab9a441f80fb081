// Works out how much of each zone's demand stays home, and how much spills to which neighbors.

pub module

import ./src/zones

pub type Amount = zones.Amount
pub type Percent = zones.Percent
pub type Hosts = zones.Hosts
pub type Health = zones.Health
pub type Zone = zones.Zone
