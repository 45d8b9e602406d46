<?xml version="1.0" encoding="UTF-8"?>
<!DOCTYPE HealthData [
<!-- HealthKit Export Version: 14 -->
<!ELEMENT HealthData (ExportDate,Me,(Record|Correlation|Workout|ActivitySummary)*)>
<!ATTLIST HealthData
  locale CDATA #REQUIRED
>
<!ELEMENT Record ((MetadataEntry|HeartRateVariabilityMetadataList)*)>
<!ATTLIST Record
  type       CDATA #REQUIRED
  value      CDATA #IMPLIED
  sourceName CDATA #REQUIRED
>
]>
<HealthData locale="en_GB">
 <ExportDate value="2027-01-06 18:00:00 +0000"/>
 <Me HKCharacteristicTypeIdentifierBiologicalSex="HKBiologicalSexNotSet"/>
 <Record type="HKQuantityTypeIdentifierStepCount" sourceName="Ann’s Apple Watch" sourceVersion="11.2" device="&lt;&lt;HKDevice: 0x3001&gt;, name:Apple Watch, model:Watch&gt;" unit="count" creationDate="2027-01-04 09:31:00 +0000" startDate="2027-01-04 09:00:00 +0000" endDate="2027-01-04 09:30:00 +0000" value="3000"/>
 <Record value="3600" endDate="2027-01-04 11:00:00 +0100" startDate="2027-01-04 10:00:00 +0100" sourceName="Ann &amp; Al&apos;s iPhone" type="HKQuantityTypeIdentifierStepCount">
  <MetadataEntry key="HKMetadataKeySyncVersion" value="2"/>
 </Record>
 <Record type="HKQuantityTypeIdentifierHeartRate" sourceName="Ann’s Apple Watch" unit="count/min" startDate="2027-01-03 09:05:00 +0000" endDate="2027-01-03 09:05:00 +0000" value="104"/>
 <!-- <Record type="HKQuantityTypeIdentifierStepCount" sourceName="iPhone" startDate="2027-01-02 09:00:00 +0000" endDate="2027-01-02 09:10:00 +0000" value="999"/> -->
 <Record type="HKQuantityTypeIdentifierStepCount" sourceName="Ann &amp; Al&#39;s iPhone" unit="count" startDate="2027-01-05 08:00:00 +0000" endDate="2027-01-05 08:02:00 +0000" value="120.5"/>
 <Record type="HKQuantityTypeIdentifierStepCount" sourceName="Ann &amp; Al's iPhone" unit="count" startDate="2027-01-05 08:00:00 +0000" endDate="2027-01-05 08:02:00 +0000" value="121.49"/>
 <Workout workoutActivityType="HKWorkoutActivityTypeWalking" sourceName="Ann’s Apple Watch" startDate="2027-01-04 09:00:00 +0000" endDate="2027-01-04 09:30:00 +0000">
  <WorkoutStatistics type="HKQuantityTypeIdentifierStepCount" startDate="2027-01-04 09:00:00 +0000" endDate="2027-01-04 09:30:00 +0000" sum="3000" unit="count"/>
 </Workout>
</HealthData>
