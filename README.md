# Commuter passes after transfers

A library, with a small command, that resettles prepaid commuter passes when employees move house
or workplace.
