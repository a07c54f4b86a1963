# Birth Registration Number Desk

A UDP server that issues birth registration numbers over unreliable links.
