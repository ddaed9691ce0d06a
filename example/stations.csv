station,interval,since
avon-bath,6h,2027-01-01T00:00:00Z
