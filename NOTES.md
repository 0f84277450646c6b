# Notes

## Open questions about the spec
- **What is the stated bound on drift?** SPEC.md gives no figure. It's a setting, by default 60 ppm
  between two stations plus 0.024 ppm for each squared degree away from 25 °C. That covers common
  watch crystals in stations up to 10 °C apart.
- **How small is "small" energy use?** Taken as under 100 mAh for a station's radio over a winter of
  180 days, which is about 4% of one lithium AA cell.

## Rules that must always hold
1. While drift stays within its stated bound, a call spans the neighbor's listening moment.
2. A call is no longer than drift makes it have to be.
3. An urgent reading is never held back for batching.
4. A reading that was accepted is kept until the neighbor says that it has arrived.
5. Sleeping, listening and sending times add up exactly to the elapsed time.
6. One battery lasts the winter.
7. Nothing that's heard on the air can crash a station.
