// Simulates a network of stations through a winter, to report its energy use and its delays.

pub module

import ./sim/crystal
import ./sim/network
import ./sim/scenario
import ./wakeup { SetupError }

pub type Scenario = scenario.Scenario
pub type Site = scenario.Site
pub type Crystal = crystal.Crystal
pub type Weather = scenario.Weather
pub type Outage = scenario.Outage
pub type Restart = scenario.Restart
pub type Interval = scenario.Interval
pub type Length = scenario.Length
pub type Probability = scenario.Probability

pub type Report = scenario.Report
pub type SiteReport = scenario.SiteReport
pub type Tally = scenario.Tally

// The same scenario always gives the same report.
pub fn run(plan: Scenario) -> Report fails SetupError { network.run(plan) }
