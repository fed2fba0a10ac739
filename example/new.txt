The flow is at most 8 mL/h. An alarm sounds on occlusion. The lid is sealed. It is latex-free.

Store the pump below 30 °C. Keep it dry. Do not freeze it.
