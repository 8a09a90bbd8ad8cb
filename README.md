# relight
A library for C that recovers a worn coin's relief from photographs, and renders it under any light.
