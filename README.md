# bins
A Stet package that cuts items into ordered bins.
