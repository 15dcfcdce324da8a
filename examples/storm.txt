# A quiet week, until a storm arrives. A search follows the stories that come after it.
story: Port traffic grows for a third month
story: Schools reopen after the winter break
story: افتتاح مطار جديد في الجنوب
story: Football league announces its fixtures

search amal: storm port
search omar: storm schools closed
search lina: عاصفة مطار
search sami: storm -football
search nour: إغلاق schools

story: Forecasters expect a storm by Thursday
story: تحذير من عاصفة رملية
story: Storm keeps fishing boats in port
story: Storm strengthens overnight | عاصفة تشتد ليلاً
story: Football final postponed by the storm
story: عاصفةٌ تقترب من الساحل
story: Storm floods coastal roads
story: Schools closed by the storm | اغلاق مدارس بسبب عاصفة
story: Storm cuts power to thousands
story: عاصفة توقف الرحلات في مطار العاصمة
story: Storm damages cranes at the port
story: Volunteers shelter families from the storm

search hadi: storm volunteers

story: Storm moves east | عاصفة تتجه شرقاً
story: Volunteers clear storm debris
story: Schools stay closed for storm repairs
story: Port reopens to cargo ships
