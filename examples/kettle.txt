1. An electric kettle comprising a vessel and a heater beneath the vessel.
   introduces: vessel; heater

2. The electric kettle of claim 1, further comprising a lid hinged to the vessel.
   introduces: lid
   mentions: vessel

3. The electric kettle of claim 2, wherein the lid carries a steam sensor that turns off the heater.
   introduces: steam sensor
   mentions: lid; heater

4. The electric kettle of claim 1, wherein the vessel has a vacuum wall.
   introduces: vacuum wall
   mentions: vessel

5. The electric kettle of claim 1, further comprising a whistle set in the lid.
   introduces: whistle
   mentions: lid

6. A flask comprising a vessel with a vacuum wall.
   introduces: vessel; vacuum wall

7. The flask of claim 6, further comprising a lid.
   introduces: lid

Product: Acme QuickBoil
   has: vessel; heater; lid; steam sensor

Product: Borealis KeepWarm
   has: vessel; heater; lid; vacuum wall; whistle

Earlier invention: Open boiling pan, 1891
   has: vessel; heater

Earlier invention: Laboratory flask, 1892
   has: vessel; vacuum wall
