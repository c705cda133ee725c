# Widening Courier Offers
A broker that offers a delivery to couriers in widening waves, starting with those whose routes need the smallest detour.
