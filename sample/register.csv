street,town,region,postcode,first,last,side
High Street,Springfield,IL,62704,1,99,odd
High Street,Springfield,IL,62704,2,60,even
High Street,Springfield,IL,62705,101,199,odd
High Street,Shelbyville,IL,62565,1,40,both
Hugh Street,Springfield,IL,62704,1,80,both
Maple Avenue,Springfield,IL,62704,1,200,both
Maple Court,Springfield,IL,62704,1,20,both
North Main Street,Springfield,IL,62701,100,999,both
South Main Street,Springfield,IL,62701,100,499,both
Fifth Avenue,Springfield,IL,62701,1,500,both
Route 66,Springfield,IL,62707,1000,4998,even
Evergreen Terrace,Springfield,IL,62704,700,798,even
St John's Road,St Albans,,AL1 4JN,1,75,odd
Café Row,St Albans,,AL1 3LD,1,12,both
