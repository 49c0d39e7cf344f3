# Notes

## Open questions about the spec
None.

## Rules that must always hold
1. **Every kilowatt is accounted for.** In each hour, the machines' loads plus the declared shortfall equal the demand, in whole kilowatts, and none of them is negative.
2. **No machine is stopped or restarted too soon.** That includes a run or a rest that began before the plan, and a machine that's spare only.
3. **No machine is run outside its table,** in load or in outdoor temperature, and no power or capacity figure comes from outside it.
4. **No machine is run, or counted on as a spare, during its maintenance.**
5. **A protected hour survives the loss of any one machine.** What's still available covers the whole demand.
6. **Cooling is never given up to save power.** A plan that's marked optimal has the least shortfall that the rules and the spare-only marks allow, then the least exposure, and then the least energy plus start costs.
7. **No machine carries more than another when load could be moved to bring them closer for no more power.** That goes for any two running machines, and any move of whole kilowatts that narrows their gap and leaves both inside their tables. Power is the whole watts that the plan reports, so a split that saves one watt still wins.
8. **Evening the loads never costs a watt,** loses a kilowatt, or takes a machine outside its table.
9. **Protection that was asked for is never given up to save power.** A plan that's marked optimal has the least exposure of any allowed plan with its shortfall.
10. **An hour that asks for protection shows no exposure only if it really has it.** Its demand is met, and the machines that its level counts would cover it after the loss of any one.
11. **Asking for protection never costs cooling,** or breaks a minimum time, a table or a maintenance period. At any width, a plan has no more shortfall than the same request gets at that width with nothing asked.
12. **The plan never starts a spare-only machine,** even where that leaves shortfall or exposure. One that's running as the plan begins is stopped as soon as rule 2 allows.

## Other rules
- A running spare-only machine finishes its minimum run. Until then it may carry any load in its table, even the whole demand.
- A spare-only machine that's stopped has the status that any other would. It counts in the reserve and at the standby level when it's on standby, and the plant gap counts it as if it weren't marked.
- Available capacity is what's running or could start in that hour, whatever its lowest load. So a machine on standby counts even where the plan wouldn't start it. The time that a start takes isn't modeled.
- In an hour that asks for no protection, it's only reported: no power is spent on it, and it breaks no ties. Stopping a machine can leave such hours unprotected while it rests.
- Any amount of energy is spent to avoid a kWh of exposure, even in hours that ask for nothing. Exposure is weighed by its total in kWh, whichever hours and levels it falls in.
- A level that can't be met doesn't fail the call. The plan comes as near as it can.
- The search stops at its width, even if a plan with less shortfall or exposure may exist. The plan is then marked not optimal. At a width of 256 or more, if it may have missed some cooling, it first searches again for that alone, and takes any plan with less shortfall, whatever its exposure and energy.
- A plan that isn't optimal takes the lineups that the request gets with nothing asked, if they're better. Where that's for less shortfall, it may have far more exposure than a wider search would leave.
- No machine overcools, cycles or runs beyond its table to avoid shortfall. So demand below every table is shortfall. Nor is a machine started if its minimum run has an hour whose demand is below its table. A machine that can idle should have a point at 0 kW.
- A running machine that can't finish its minimum run fails the call, which names the machine and the hour, even if it's spare only. Maintenance, the weather or a low demand may be in the way. Only the plan's own hours are checked for that.
- A handful is at most eight machines.
- Power is rounded up to a whole watt at each step of reading a table. At a row's own temperature there's one step, between two of its points. Between two rows there are three:
  1. At each load that either row lists, each row's own power is read between its points.
  2. Those two figures are blended by the temperature.
  3. Any other load is read between the blended figures of the listed loads on each side of it.
- Shortfall is weighed by its total in kWh alone, so the planner doesn't care which hours it falls in.
- Of plans that cost the same, the one with the fewest starts wins.
- Where several splits of least power keep rule 7, any may be chosen, and the order of the machines can decide which. The same request always gets the same one.
- A machine isn't started if its minimum run would meet its maintenance, even after the plan's last hour. Nothing else after that hour is weighed, so a run or a rest may outlast the plan. Pass some of the next day's hours to have them considered.
- Hours in maintenance count as rest.
- `hours_in_state` stops counting at 1,000,001, which is longer than any minimum time. A request may give any count that a plan reports.
- A machine with a minimum rest of 0 is a spare in the very hour that it stops.
- A maintenance period that ends before it begins is refused, and an empty one has no effect.
- With no hours, the plan is empty. With no machines, all demand is shortfall.
