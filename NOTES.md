# Notes

## Open questions about the spec
- **Should the search go past its width when a plan with less shortfall may exist?** Today it stops and leaves `is_optimal` false, so rule 6 can be missed. At the default width, that happened on at least 10 of 144 drawn days whose demand jumps at random, and was found on none of 1,044 smooth days. Going on would keep rule 6 for every plan, but with no limit on time: 21 of those days were still unsettled after 15 s.
  - For example, machine m of eight has the points (600, 108000 + 3000m) and (2000, 300000 + 10000m), minimum times of 6 hours and a start cost of 20 kWh, and is rested. Hour h of 24 needs 1000 + 100 × (43h² mod 140) kW. The default width leaves 20,300 kWh short, and a width of 32768 leaves 16,300.
- **Should protection break ties?** Today it doesn't, so the order of the machines can lose an hour's protection for no saving. If one of two running twins has to stop, and one is too near its maintenance to restart, stopping the other would keep a spare. The alternative is to prefer the most protected hours among plans that cost the same.
- **Should an hour with no cooling count for more than its kWh?** Today only the total counts, so a plan will give up all of one hour's cooling to deliver 1 kWh more in another. The alternative is to make the worst hour as mild as possible first.
- **Should a plan guard the hours after its end?** Today it may stop a machine in its last hour to save 10 kWh, and that machine's rest can leave the next plan 3,500 kWh short. The caller avoids that by passing extra hours. The alternative is to make no voluntary stop whose rest would outlast the plan.

## Rules that must always hold
1. **Every kilowatt is accounted for.** In each hour, the machines' loads plus the declared shortfall equal the demand, in whole kilowatts, and none of them is negative.
2. **No machine is stopped or restarted too soon.** That includes a run or a rest that began before the plan.
3. **No machine is run outside its table,** in load or in outdoor temperature, and no power or capacity figure comes from outside it.
4. **No machine is run, or counted on as a spare, during its maintenance.**
5. **A protected hour survives the loss of any one machine.** What's still available covers the whole demand.
6. **Cooling is never given up to save power.** A plan that's marked optimal has the least shortfall that the rules allow, and then the least energy plus start costs.
7. **No machine carries more than another when load could be moved to bring them closer for no more power.** That goes for any two running machines, and any move of whole kilowatts that narrows their gap and leaves both inside their tables. Power is the whole watts that the plan reports, so a split that saves one watt still wins.
8. **Evening the loads never costs a watt,** loses a kilowatt, or takes a machine outside its table.

## Other rules
- Available capacity is what's running or could start in that hour, whatever its lowest load. The time that a start takes isn't modeled.
- Protection is reported, and no power is spent on it. Stopping a machine can leave the hours of its rest unprotected.
- Demand below every table is shortfall. Nor is a machine started if its minimum run has an hour whose demand is below its table. A machine that can idle should have a point at 0 kW.
- A running machine that can't finish its minimum run fails the call, which names the machine and the hour. Maintenance, the weather or a low demand may be in the way. Only the plan's own hours are checked for that.
- A handful is at most eight machines.
- Power is rounded up to a whole watt at each step of reading a table. At a row's own temperature there's one step, between two of its points. Between two rows there are three:
  1. At each load that either row lists, each row's own power is read between its points.
  2. Those two figures are blended by the temperature.
  3. Any other load is read between the blended figures of the listed loads on each side of it.
- Shortfall is weighed by its total in kWh, so the planner doesn't care which hours it falls in.
- Of plans that cost the same, the one with the fewest starts wins.
- Where several splits of least power keep rule 7, any may be chosen, and the order of the machines can decide which. The same request always gets the same one.
- A machine isn't started if its minimum run would meet its maintenance, even after the plan's last hour. Nothing else after that hour is weighed, so a run or a rest may outlast the plan. Pass some of the next day's hours to have them considered.
- Hours in maintenance count as rest.
- `hours_in_state` stops counting at 1,000,001, which is longer than any minimum time. A request may give any count that a plan reports.
- A machine with a minimum rest of 0 is a spare in the very hour that it stops.
- A maintenance period that ends before it begins is refused, and an empty one has no effect.
- With no hours, the plan is empty. With no machines, all demand is shortfall.
