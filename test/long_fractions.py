#!/usr/bin/env python3
"""Times the built program on short expressions whose exact fractions are very long."""
from decimal import Decimal

from plain import check, set_places

set_places(50)
check("(1 + 1e-5)^1e5 * (1 - 1e-5)^1e5", (1 - Decimal("1e-10")) ** 10**5, 50)
