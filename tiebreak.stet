// Ranks a league's teams by its own rules, and explains the order.

import ./rules
