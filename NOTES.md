# Notes

## Open questions about the spec
None.

## Rules that must always hold
1. **Every kilowatt is accounted for.** In each hour, the machines' loads plus the declared shortfall equal the demand, in whole kilowatts, and none of them is negative.
2. **No machine is stopped or restarted too soon.** That includes a run or a rest that began before the plan, and a machine that's spare only.
3. **No machine is run outside its table,** in load or in outdoor temperature, and no power or capacity figure comes from outside it.
4. **No machine is run, or counted in a reserve, during its maintenance.**
5. **An hour shows protection only if it really has it.** If it's marked protected, what's available after the loss of any one machine covers the whole demand. If it asks for a level and shows no exposure, its demand is met, and the machines that the level counts would cover it after the loss of any one.
6. **Neither cooling nor protection that was asked for is given up to save power.** A plan that's marked optimal has the least shortfall that the rules and the spare-only marks allow, then the least exposure, and then the least energy plus start costs.
7. **Loads are as even as they can be for no more power.** No move of whole kilowatts between two running machines would narrow their gap, leave both inside their tables and take no more power. Evening never costs a watt, and power is the whole watts that the plan reports, so a split that saves one watt still wins.
8. **Asking for protection never costs cooling.** At any width, a plan has no more shortfall than the same request gets at that width with nothing asked.
9. **The plan never starts a spare-only machine,** even where that leaves shortfall or exposure. One that's running as the plan begins is stopped as soon as rule 2 allows.

## Other rules
- Shortfall and exposure are each weighed by their total in kWh, whichever hours and levels they fall in. So a plan may give no cooling for hours now, to gain 1 kWh later.
- Protection that wasn't asked for is only reported. No power is spent on it, and it breaks no ties, so stopping a machine can leave such hours unprotected while it rests.
- The time that a start takes isn't modeled, and a machine with a minimum rest of 0 is on standby in the very hour that it stops.
- The search for cooling takes any plan with less shortfall, whatever its exposure and energy.
- A plan that isn't optimal takes the lineups that the request gets with nothing asked, if they're better. Where that's for less shortfall, it may have far more exposure than a wider search would leave.
- No machine overcools or cycles to avoid shortfall, so demand below every table is shortfall. A machine that can idle should have a point at 0 kW.
- A running machine that can't finish its minimum run fails the call even if it's spare only. Only the plan's own hours are checked for that.
- A machine isn't started if its minimum run would meet its maintenance, even after the plan's last hour. Nothing else after that hour is weighed.
- Power is rounded up to a whole watt at each step of reading a table. At a row's own temperature there's one step, between two of its points. Between two rows there are three:
  1. At each load that either row lists, each row's own power is read between its points.
  2. Those two figures are blended by the temperature.
  3. Any other load is read between the blended figures of the listed loads on each side of it.
- Where several splits of least power keep rule 7, any may be chosen, and the order of the machines can decide which.
- Hours in maintenance count as rest.
- A maintenance period that ends before it begins is refused, and an empty one has no effect.
- `hours_in_state` stops counting at 1,000,001, which is longer than any minimum time. A request may give any count that a plan reports.
- With no hours, the plan is empty. With no machines, all demand is shortfall.
