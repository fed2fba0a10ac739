Store the pump below 30 °C. Keep it dry.

The flow is at most 5 mL/h. An alarm sounds on occlusion. The lid is sealed. It is latex-free.
